<!doctype html>
<html lang="en">
<head>
  <meta charset="utf-8">
  <meta name="viewport" content="width=device-width, initial-scale=1">
  <title>Bicycle Rack Fit Tester</title>
  <meta name="description" content="Plan a station bicycle room, park a real mix of bikes in it, and count the places lost to handlebars, crates and child seats.">
  <link rel="icon" href="/icon.svg">
  %SCRIPTS%
  %STYLES%
</head>
<body></body>
</html>
