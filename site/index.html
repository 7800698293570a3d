<!doctype html>
<html lang="en">
<head>
  <meta charset="utf-8">
  <meta name="viewport" content="width=device-width, initial-scale=1">
  <meta name="description" content="Joins fragments of price indexes into one series, and shows every seam.">
  <link rel="icon" href="/icon.svg">
  <title>Price Series Splicer</title>
  %SCRIPTS%
  %STYLES%
</head>
<body></body>
</html>
