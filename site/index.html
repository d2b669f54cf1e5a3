<!doctype html>
<html lang="en">
<head>
  <meta charset="utf-8">
  <meta name="viewport" content="width=device-width, initial-scale=1">
  <meta name="description" content="Stack pots in a climbing kiln, write the stoking orders, and read the flame's path at dawn.">
  <title>Firing the Hill Kiln</title>
  %SCRIPTS%
  %STYLES%
</head>
<body></body>
</html>
