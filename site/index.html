<!doctype html>
<html lang="en">
<head>
  <meta charset="utf-8">
  <meta name="viewport" content="width=device-width, initial-scale=1">
  <meta name="description" content="Bend the wall of a billiard table, and watch orderly bounces dissolve into chaos.">
  <link rel="icon" href="icon.svg">
  <title>Billiards in Any Oval</title>
  %SCRIPTS%
  %STYLES%
</head>
<body></body>
</html>
