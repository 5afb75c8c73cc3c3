<!doctype html>
<html lang="en">
<head>
  <meta charset="utf-8">
  <meta name="viewport" content="width=device-width, initial-scale=1">
  <title>The Miracle Hiccup Cure</title>
  <meta name="description" content="A medicine show for the science class, in which picking the worst cases makes a useless remedy look like a miracle.">
  <link rel="icon" href="/icon.svg">
  %SCRIPTS%
  %STYLES%
</head>
<body></body>
</html>
