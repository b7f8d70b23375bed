<!doctype html>
<html lang="en">
<head>
  <meta charset="utf-8">
  <meta name="viewport" content="width=device-width, initial-scale=1">
  <meta name="description" content="A card game where every hand you play keeps singing.">
  <meta name="theme-color" content="#14112a">
  <link rel="icon" href="/icon.svg">
  <title>A Choir of Past Hands</title>
  %SCRIPTS%
  %STYLES%
</head>
<body></body>
</html>
