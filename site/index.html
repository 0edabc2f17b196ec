<!doctype html>
<html lang="en">
<head>
  <meta charset="utf-8">
  <meta name="viewport" content="width=device-width, initial-scale=1">
  <title>The Leaking Rooftop Pool</title>
  <meta name="description" content="Fill and tilt a paddling pool, and read the bends in its falling water level to find holes too small to see.">
  <link rel="icon" href="icon.svg">
  %SCRIPTS%
  %STYLES%
</head>
<body></body>
</html>
