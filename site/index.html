<!doctype html>
<html lang="en">
<head>
  <meta charset="utf-8">
  <meta name="viewport" content="width=device-width, initial-scale=1">
  <meta name="description" content="Tune one octave of a simulated piano by its beats, and see how small errors build up around it.">
  <title>Tuning by Counting Beats</title>
  %SCRIPTS%
  %STYLES%
</head>
<body></body>
</html>
