<!doctype html>
<html lang="en" class="dark">
<head>
  <meta charset="utf-8">
  <meta name="viewport" content="width=device-width, initial-scale=1">
  <title>Three Sphinxes, Two Words</title>
  <meta name="description" content="A logic puzzle. Build nested questions for sphinxes who may lie, and prove which door is safe.">
  <link rel="icon" href="/icon.svg">
  %SCRIPTS%
  %STYLES%
</head>
<body></body>
</html>
