<!doctype html>
<html lang="en">
<head>
  <meta charset="utf-8">
  <meta name="viewport" content="width=device-width, initial-scale=1">
  <title>How Did You Know That</title>
  <meta name="description" content="A time loop puzzle. Warn the Duke by noon, and have an innocent way of knowing everything that you know.">
  <link rel="icon" href="/icon.svg">
  %SCRIPTS%
  %STYLES%
</head>
<body></body>
</html>
