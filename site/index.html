<!doctype html>
<html lang="en">
<head>
  <meta charset="utf-8">
  <meta name="viewport" content="width=device-width, initial-scale=1">
  <title>Who Can Introduce Us</title>
  <meta name="description" content="Gather a guest list into circles of friends, and see who holds them together.">
  %SCRIPTS%
  %STYLES%
</head>
<body></body>
</html>
