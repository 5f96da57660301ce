<!doctype html>
<html lang="en">
<head>
  <meta charset="utf-8">
  <meta name="viewport" content="width=device-width, initial-scale=1">
  <title>Who Is the Home Note</title>
  <meta name="description" content="Play freely while twelve notes compete for a throne, and the drone follows the one that feels like home.">
  %SCRIPTS%
  %STYLES%
</head>
<body></body>
</html>
