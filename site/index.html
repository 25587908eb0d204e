<!doctype html>
<html lang="en">
<head>
  <meta charset="utf-8">
  <meta name="viewport" content="width=device-width, initial-scale=1">
  <title>Streets Around a Roundabout</title>
  <meta name="description" content="Place grids, circles and a shoreline, and grow a town plan with lots, parks, bridges and an index of streets.">
  <link rel="icon" href="icon.svg">
  %SCRIPTS%
  %STYLES%
</head>
<body></body>
</html>
