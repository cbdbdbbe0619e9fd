<!doctype html>
<html lang="en">
<head>
  <meta charset="utf-8">
  <meta name="viewport" content="width=device-width, initial-scale=1">
  <meta name="description" content="Mark cuts on a drawing of a houseplant, see which pieces could root, and print a cutting guide.">
  <link rel="icon" href="/icon.svg">
  <title>Where to Take Cuttings</title>
  %SCRIPTS%
  %STYLES%
</head>
<body></body>
</html>
