<!doctype html>
<html lang="en">
<head>
  <meta charset="utf-8">
  <meta name="viewport" content="width=device-width, initial-scale=1">
  <title>Flashes on the Wheel</title>
  <meta name="description" content="Tune a strobe lamp on spinning porcelain, and work out the speed of the wheel and the pattern on the plate.">
  %SCRIPTS%
  %STYLES%
</head>
<body></body>
</html>
