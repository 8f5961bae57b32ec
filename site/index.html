<!doctype html>
<html lang="en" class="light">
<head>
  <meta charset="utf-8">
  <meta name="viewport" content="width=device-width, initial-scale=1, viewport-fit=cover">
  <meta name="description" content="A daybook for checking parcel cages, which shows the ones that keep getting confused.">
  <meta name="theme-color" content="#f5ecd6">
  <title>Stray Parcel Tally</title>
  <link rel="icon" href="/icon.svg">
  %SCRIPTS%
  %STYLES%
</head>
<body></body>
</html>
