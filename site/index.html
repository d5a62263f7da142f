<!doctype html>
<html lang="en">
<head>
  <meta charset="utf-8">
  <meta name="viewport" content="width=device-width, initial-scale=1">
  <meta name="description" content="Cut a window into panes whose colors are notes, and hear a sunbeam sweep it into chords.">
  <meta name="theme-color" content="#0e0b13">
  <link rel="icon" href="./icon.svg">
  <title>Stained Glass Without Unisons</title>
  %SCRIPTS%
  %STYLES%
</head>
<body></body>
</html>
