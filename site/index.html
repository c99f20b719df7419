<!doctype html>
<html lang="en">
<head>
  <meta charset="utf-8">
  <meta name="viewport" content="width=device-width, initial-scale=1">
  <meta name="description" content="Slide word pucks down a table, couple them into compounds, and steal your rival's with a hard hit.">
  <meta name="theme-color" content="#0b1f1f">
  <link rel="icon" href="/icon.svg">
  <title>Compound Word Shuffleboard</title>
  %SCRIPTS%
  %STYLES%
</head>
<body></body>
</html>
