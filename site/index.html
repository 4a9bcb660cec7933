<!doctype html>
<html lang="en">
<head>
  <meta charset="utf-8">
  <meta name="viewport" content="width=device-width, initial-scale=1">
  <title>Sand on a Trembling Plate</title>
  <meta name="description" content="Shape a vibrating plate, pour colored sand on it, and keep a print of the lines where the sand comes to rest.">
  %SCRIPTS%
  %STYLES%
</head>
<body></body>
</html>
