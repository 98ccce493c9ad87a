<!doctype html>
<html lang="en">
<head>
  <meta charset="utf-8">
  <meta name="viewport" content="width=device-width, initial-scale=1">
  <title>Where the Email Waited</title>
  <meta name="description" content="Paste raw email headers to see where a message waited, whose clock is wrong, and where trust ends.">
  %SCRIPTS%
  %STYLES%
</head>
<body></body>
</html>
