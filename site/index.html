<!doctype html>
<html lang="en">
<head>
  <meta charset="utf-8">
  <meta name="viewport" content="width=device-width, initial-scale=1">
  <meta name="description" content="Five tosses to stretch a sheet of dough thin enough to read through.">
  <link rel="icon" href="/icon.svg">
  <title>Toss the Strudel Dough</title>
  %SCRIPTS%
  %STYLES%
</head>
<body></body>
</html>
