<!doctype html>
<html lang="en">
<head>
  <meta charset="utf-8">
  <meta name="viewport" content="width=device-width, initial-scale=1">
  <title>Update or New Font Name</title>
  <meta name="description" content="A release interview for type designers: will your changes disturb existing documents?">
  %SCRIPTS%
  %STYLES%
</head>
<body></body>
</html>
