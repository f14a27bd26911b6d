<!doctype html>
<html lang="en">
<head>
  <meta charset="utf-8">
  <meta name="viewport" content="width=device-width, initial-scale=1">
  <title>Waking the Cold Planet</title>
  <meta name="description" content="A game about thawing a frozen world, one band of latitude at a time.">
  %SCRIPTS%
  %STYLES%
</head>
<body></body>
</html>
