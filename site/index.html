<!doctype html>
<html lang="en">
<head>
  <meta charset="utf-8">
  <meta name="viewport" content="width=device-width, initial-scale=1">
  <title>Party for Time Travelers</title>
  <meta name="description" content="Pan through the rooms and hours of one birthday party, and work out the order in which each time traveler lived it.">
  <link rel="icon" href="/icon.svg">
  %SCRIPTS%
  %STYLES%
</head>
<body></body>
</html>
