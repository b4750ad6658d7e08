<!doctype html>
<html lang="en">
<head>
  <meta charset="utf-8">
  <meta name="viewport" content="width=device-width, initial-scale=1">
  <title>Along the Night Dial</title>
  <meta name="description" content="An invented radio band to explore by ear and by eye, whose far stations come through only in the dark.">
  %SCRIPTS%
  %STYLES%
</head>
<body></body>
</html>
