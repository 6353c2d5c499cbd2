<!doctype html>
<html lang="en">
<head>
  <meta charset="utf-8">
  <title>Sound check</title>
  %SCRIPTS%
</head>
<body></body>
</html>
