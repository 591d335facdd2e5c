<!doctype html>
<html lang="en">
<head>
  <meta charset="utf-8">
  <meta name="viewport" content="width=device-width, initial-scale=1">
  <title>Turtles from Below</title>
  <meta name="description" content="Build a tower of turtles from the top down, and lean it out past the edge of the world.">
  <meta name="theme-color" content="#191545">
  <link rel="icon" href="/icon.svg">
  %SCRIPTS%
  %STYLES%
</head>
<body></body>
</html>
