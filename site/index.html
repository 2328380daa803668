<!doctype html>
<html lang="en">
<head>
  <meta charset="utf-8">
  <meta name="viewport" content="width=device-width, initial-scale=1">
  <title>Film Festival Entry Pack</title>
  <meta name="description" content="See which premiere your short film can honestly claim at each festival, and which acceptance would rule out which other.">
  <link rel="icon" href="icon.svg">
  %SCRIPTS%
  %STYLES%
</head>
<body></body>
</html>
