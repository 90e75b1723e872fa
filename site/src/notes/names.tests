fn after(
  advice: Advice,
  version: Str = "1.000",
  new_version: Str = "",
  new_family: Str = "",
) -> Text {
  names(
    Interview { naming: Naming { family: " Quay ", version, new_version, new_family } },
    advice,
  ).after
}

test "a quiet fix takes the next thousandth, and a warning the next tenth" {
  expect after(:quiet_fix, version: "2.3") == "Quay 2.301"
  expect after(:warning, version: "1.204") == "Quay 1.300"
  expect after(:warning, version: "1.950") == "Quay 2.000"
  expect after(:warning, version: each("", "beta", "1.2.3")) == "Quay (updated)"
}

test "her own choice is used, unless it's the old one again" {
  expect after(:warning, new_version: "7") == "Quay 7"
  expect after(:warning, new_version: "1.000") == "Quay 1.100"
  expect after(:new_name, new_family: "Jetty") == "Jetty"
  expect after(:new_name, new_family: "QUAY") == "Quay Next"
}
