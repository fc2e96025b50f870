<!doctype html>
<html lang="en" class="dark">
<head>
  <meta charset="utf-8">
  <meta name="viewport" content="width=device-width, initial-scale=1">
  <meta name="description" content="Race guests to the roof of a glass hotel, in elevators that are cabled to your rival's.">
  <title>Counterweights in Glass</title>
  %SCRIPTS%
  %STYLES%
</head>
<body></body>
</html>
