åÄsÉ&Wÿ$Õ:ÞNbFÉß. ÛðµIžñ¾æ¸ØÆ