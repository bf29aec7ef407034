<!doctype html>
<html lang="en">
<head>
  <meta charset="utf-8">
  <meta name="viewport" content="width=device-width, initial-scale=1">
  <meta name="description" content="Push waves across a harbor into stone pipes, and choose which chords the water breathes.">
  <title>The Sea Wall Organ</title>
  %SCRIPTS%
  %STYLES%
</head>
<body></body>
</html>
