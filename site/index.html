<!doctype html>
<html lang="en">
<head>
  <meta charset="utf-8">
  <meta name="viewport" content="width=device-width, initial-scale=1">
  <title>Test Flight for a Carpet</title>
  <meta name="description" content="Set up a loom, weave a flying carpet, and find out in the air which threads were never properly caught.">
  <link rel="icon" href="icon.svg">
  %SCRIPTS%
  %STYLES%
</head>
<body></body>
</html>
