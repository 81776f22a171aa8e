<!doctype html>
<html lang="en">
<head>
  <meta charset="utf-8">
  <meta name="viewport" content="width=device-width, initial-scale=1">
  <title>Nothing Here but Signs</title>
  <meta name="description" content="Hide a runaway giraffe against neon signs, by growing her a coat whose seams match the tubes.">
  <meta name="theme-color" content="#120c22">
  <link rel="icon" href="/icon.svg">
  %SCRIPTS%
  %STYLES%
</head>
<body></body>
</html>
