<!doctype html>
<html lang="en">
<head>
  <meta charset="utf-8">
  <meta name="viewport" content="width=device-width, initial-scale=1">
  <meta name="description" content="Draw a line across the night and it hangs there as an aurora.">
  <meta name="theme-color" content="#04070f">
  <link rel="icon" href="icon.svg">
  <title>Curtains of Northern Light</title>
  %SCRIPTS%
  %STYLES%
</head>
<body></body>
</html>
