<!doctype html>
<html lang="en">
<head>
  <meta charset="utf-8">
  <meta name="viewport" content="width=device-width, initial-scale=1">
  <title>Tour Truck Pack</title>
  <meta name="description" content="Plan how a tour's road cases go in the truck, and print the loading calls.">
  %SCRIPTS%
  %STYLES%
</head>
<body></body>
</html>
