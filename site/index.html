<!doctype html>
<html lang="en">
<head>
  <meta charset="utf-8">
  <meta name="viewport" content="width=device-width, initial-scale=1">
  <title>Timed Requirement Sketchpad</title>
  <meta name="description" content="Draw signals, and see at once whether timed requirements hold, fail or are undecided.">
  <link rel="icon" href="icon.svg">
  %SCRIPTS%
  %STYLES%
</head>
<body></body>
</html>
