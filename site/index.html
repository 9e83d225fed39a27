<!doctype html>
<html lang="en">
<head>
  <meta charset="utf-8">
  <meta name="viewport" content="width=device-width, initial-scale=1">
  <title>Scanned Text by Ear</title>
  <meta name="description" content="Finds the scanning errors in an invoice that a screen reader would hide.">
  %SCRIPTS%
  %STYLES%
</head>
<body></body>
</html>
