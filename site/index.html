<!doctype html>
<html lang="en">
<head>
  <meta charset="utf-8">
  <meta name="viewport" content="width=device-width, initial-scale=1">
  <title>Cabins Through the Station</title>
  <meta name="description" content="Draw the speed track for a cable car station, and watch what it does to gaps, boarding time and capacity.">
  %SCRIPTS%
  %STYLES%
</head>
<body></body>
</html>
