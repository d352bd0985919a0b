<!doctype html>
<html lang="en">
<head>
  <meta charset="utf-8">
  <meta name="viewport" content="width=device-width, initial-scale=1">
  <title>While They Chased the Rainbow</title>
  <meta name="description" content="Tow a rainbow to lure villagers away, and see who steps into the places that they leave empty.">
  <link rel="icon" href="/icon.svg">
  %SCRIPTS%
  %STYLES%
</head>
<body></body>
</html>
