<!doctype html>
<html lang="en">
<head>
  <meta charset="utf-8">
  <meta name="viewport" content="width=device-width, initial-scale=1">
  <title>Is This Batch Recalled?</title>
  <meta name="description" content="A drill for recall hotline agents, on the edges of a notice.">
  %SCRIPTS%
  %STYLES%
</head>
<body></body>
</html>
