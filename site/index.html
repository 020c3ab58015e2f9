<!doctype html>
<html lang="en">
<head>
  <meta charset="utf-8">
  <meta name="viewport" content="width=device-width, initial-scale=1">
  <meta name="description" content="Paint your neighborhood, and see which snow pile overflows first.">
  <title>Snow Pile Planner</title>
  %SCRIPTS%
  %STYLES%
</head>
<body></body>
</html>
