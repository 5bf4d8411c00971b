<!doctype html>
<html lang="en">
<head>
  <meta charset="utf-8">
  <meta name="viewport" content="width=device-width, initial-scale=1">
  <title>Golf on Cornstarch</title>
  <meta name="description" content="Nine holes of putting, over pools that harden under a fast ball and gels that give way to one.">
  <meta name="theme-color" content="#1a1523">
  <link rel="icon" href="/icon.svg">
  %SCRIPTS%
  %STYLES%
</head>
<body></body>
</html>
