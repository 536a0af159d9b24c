<!doctype html>
<html lang="en">
<head>
  <meta charset="utf-8">
  <meta name="viewport" content="width=device-width, initial-scale=1">
  <title>No Bad Night</title>
  <meta name="description" content="Plan a walk across northern Spain whose worst night is as good as it can be.">
  %SCRIPTS%
  %STYLES%
</head>
<body></body>
</html>
