<!doctype html>
<html lang="en">
<head>
  <meta charset="utf-8">
  <meta name="viewport" content="width=device-width, initial-scale=1">
  <title>A Tower of Bells</title>
  <meta name="description" content="Grow from one bicycle bell to a tower of tuned bronze, and hear a town's music fill in.">
  %SCRIPTS%
  %STYLES%
</head>
<body></body>
</html>
