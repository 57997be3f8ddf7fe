<!doctype html>
<html lang="en">
<head>
  <meta charset="utf-8">
  <meta name="viewport" content="width=device-width, initial-scale=1">
  <title>The Knotted Mountain Road</title>
  <meta name="description" content="Lay a looping road with bridges and tunnels, then pull it tight to learn what knot you built.">
  <link rel="icon" href="/icon.svg">
  %SCRIPTS%
  %STYLES%
</head>
<body></body>
</html>
