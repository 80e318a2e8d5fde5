<!doctype html>
<html lang="en">
<head>
  <meta charset="utf-8">
  <meta name="viewport" content="width=device-width, initial-scale=1">
  <title>Same Steps, Different Word</title>
  <meta name="description" content="A tap-dancing word game. Move the pauses in a Morse code word, and the same steps spell something else.">
  <meta name="theme-color" content="#0d0b1e">
  <link rel="icon" href="/icon.svg">
  %SCRIPTS%
  %STYLES%
</head>
<body></body>
</html>
