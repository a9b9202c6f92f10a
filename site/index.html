<!doctype html>
<html lang="en">
<head>
  <meta charset="utf-8">
  <meta name="viewport" content="width=device-width, initial-scale=1">
  <meta name="description" content="Rock a train carriage until its commuters fall asleep in one heap.">
  <title>The Nodding Carriage</title>
  %SCRIPTS%
  %STYLES%
</head>
<body></body>
</html>
