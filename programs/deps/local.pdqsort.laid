f2f06867084d758d059e786fcc0bdf97c27266837934149417d63f8a8155be418edcaa581a5bb8549320cb307b889179
