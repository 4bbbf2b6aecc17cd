<!doctype html>
<html lang="en">
<head>
  <meta charset="utf-8">
  <meta name="viewport" content="width=device-width, initial-scale=1">
  <title>Does the Bell Work?</title>
  <meta name="description" content="Watch six rats ring for treats, judge whether ringing helps, and find out which evidence you ignore.">
  <link rel="icon" href="/bell.svg">
  %SCRIPTS%
  %STYLES%
</head>
<body></body>
</html>
