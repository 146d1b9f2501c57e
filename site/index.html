<!doctype html>
<html lang="en">
<head>
  <meta charset="utf-8">
  <meta name="viewport" content="width=device-width, initial-scale=1">
  <title>The House at Puppy Height</title>
  <meta name="description" content="Explore one home from a growing puppy's eye level.">
  <link rel="icon" href="/paw.svg" type="image/svg+xml">
  %SCRIPTS%
  %STYLES%
</head>
<body></body>
</html>
