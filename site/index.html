<!doctype html>
<html lang="en">
<head>
  <meta charset="utf-8">
  <meta name="viewport" content="width=device-width, initial-scale=1">
  <title>Garage Count Drift Monitor</title>
  <meta name="description" content="Replay a day at a city garage to see how missed cars make the spaces sign wrong, and when a hand count would help most.">
  %SCRIPTS%
  %STYLES%
</head>
<body></body>
</html>
