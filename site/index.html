<!doctype html>
<html lang="en">
<head>
  <meta charset="utf-8">
  <meta name="viewport" content="width=device-width, initial-scale=1">
  <title>The Eel's Knot</title>
  <meta name="description" content="Roll knots up a moray’s body, so that they brace on the rocks just as its jaws get a grip.">
  <meta name="theme-color" content="#0a1524">
  <link rel="icon" href="/icon.svg">
  %SCRIPTS%
  %STYLES%
</head>
<body></body>
</html>
