<!doctype html>
<html lang="en">
<head>
  <meta charset="utf-8">
  <meta name="viewport" content="width=device-width, initial-scale=1">
  <title>The Caboose Takes a Tour</title>
  <meta name="description" content="Draw track with switches that flip, so that a brakeless caboose visits every village before it rolls into its shed.">
  <link rel="icon" href="/icon.svg">
  %SCRIPTS%
  %STYLES%
</head>
<body></body>
</html>
