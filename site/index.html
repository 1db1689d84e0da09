<!doctype html>
<html lang="en">
<head>
  <meta charset="utf-8">
  <meta name="viewport" content="width=device-width, initial-scale=1">
  <title>A Life in Six Objects</title>
  <meta name="description" content="Exhibit six things that a dancer left behind, and see what life visitors make of them.">
  %SCRIPTS%
  %STYLES%
</head>
<body></body>
</html>
