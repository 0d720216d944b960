┘[lЗ╪+Л▀юТcгнAБ═ф#0p ╢пр╢їУCвbф3