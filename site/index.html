<!doctype html>
<html lang="en">
<head>
  <meta charset="utf-8">
  <meta name="viewport" content="width=device-width, initial-scale=1">
  <title>Cost of a Plate</title>
  <link rel="icon" href="/plate.svg">
  %SCRIPTS%
  %STYLES%
</head>
<body></body>
</html>
