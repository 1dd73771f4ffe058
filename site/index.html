<!doctype html>
<html lang="en">
<head>
  <meta charset="utf-8">
  <meta name="viewport" content="width=device-width, initial-scale=1">
  <title>Sideways Through the Market</title>
  <meta name="description" content="A puzzle about a crab that twists its way out of a fish market.">
  <link rel="icon" href="/crab.svg">
  %SCRIPTS%
  %STYLES%
</head>
<body></body>
</html>
