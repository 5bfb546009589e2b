<!doctype html>
<html lang="en">
<head>
  <meta charset="utf-8">
  <meta name="viewport" content="width=device-width, initial-scale=1">
  <title>The Caterpillar Bridge</title>
  <meta name="description" content="A puzzle: feed bends into a jointed footbridge, hook the parcels, and lie across to the far landing.">
  <link rel="icon" href="/icon.svg">
  %SCRIPTS%
  %STYLES%
</head>
<body></body>
</html>
