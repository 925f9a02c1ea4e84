<!doctype html>
<html lang="en">
<head>
  <meta charset="utf-8">
  <meta name="viewport" content="width=device-width, initial-scale=1">
  <title>Put the Lid On</title>
  <meta name="description" content="Balance moss, ferns, springtails and snails in a jar, and see how long their little world can run without being opened.">
  %SCRIPTS%
  %STYLES%
</head>
<body></body>
</html>
