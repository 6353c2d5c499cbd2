<!doctype html>
<html lang="en">
<head>
  <meta charset="utf-8">
  <meta name="viewport" content="width=device-width, initial-scale=1">
  <title>Balls Down the Keyboard</title>
  <meta name="description" content="A musical logic puzzle. Split a tangle of piano notes among a juggler's bouncing balls.">
  <link rel="icon" href="/icon.svg">
  %SCRIPTS%
  %STYLES%
</head>
<body></body>
</html>
