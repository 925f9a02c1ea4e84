<!doctype html>
<html lang="en">
<head>
  <meta charset="utf-8">
  <meta name="viewport" content="width=device-width, initial-scale=1">
  <title>Put the Lid On</title>
  <meta name="description" content="Balance moss, ferns, springtails and snails in a jar, and see how long their little world can run without being opened.">
  <link rel="icon" href="/icon.svg" type="image/svg+xml">
  %SCRIPTS%
  %STYLES%
</head>
<body></body>
</html>
