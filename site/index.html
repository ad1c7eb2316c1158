<!doctype html>
<html lang="en">
<head>
  <meta charset="utf-8">
  <meta name="viewport" content="width=device-width, initial-scale=1">
  <title>Steer the Crack</title>
  <meta name="description" content="Guide a crack through a cooling glaze, until every painted flower has an island of its own.">
  <meta name="theme-color" content="#1c1816">
  <link rel="icon" href="/icon.svg">
  %SCRIPTS%
  %STYLES%
</head>
<body></body>
</html>
