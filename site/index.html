<!doctype html>
<html lang="en">
<head>
  <meta charset="utf-8">
  <meta name="viewport" content="width=device-width, initial-scale=1">
  <title>The Leaning Number Tree</title>
  <meta name="description" content="Numbered fruit tumbles down a search tree. Rotate its forks to keep the branches off the floor.">
  <link rel="icon" href="/icon.svg">
  %SCRIPTS%
  %STYLES%
</head>
<body></body>
</html>
