<!doctype html>
<html lang="en">
<head>
  <meta charset="utf-8">
  <meta name="viewport" content="width=device-width, initial-scale=1">
  <title>The Rhyming Curse</title>
  <meta name="description" content="A word puzzle. Change one ending, and everything that rhymed with it changes too.">
  <meta name="theme-color" content="#1b1426">
  <link rel="icon" href="/icon.svg">
  %SCRIPTS%
  %STYLES%
</head>
<body></body>
</html>
