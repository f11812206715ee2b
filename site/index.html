<!doctype html>
<html lang="en">
<head>
  <meta charset="utf-8">
  <meta name="viewport" content="width=device-width, initial-scale=1">
  <title>Coaxing the Cloud Chamber</title>
  <meta name="description" content="Practice keeping a simulated cloud chamber sensitive, and measure how often particles pass.">
  %SCRIPTS%
  %STYLES%
</head>
<body></body>
</html>
