.chosen-example { --gap: .5rem; overflow-wrap: anywhere; }
.chosen-example button { align-self: start; justify-self: start; }
