header {
  display: flex;
  flex-wrap: wrap;
  align-items: center;
  justify-content: space-between;
  gap: 0.5rem 1rem;
  margin-bottom: 0.75rem;
}

h1 { margin: 0; font-size: 1.9rem; line-height: 1.1; }
hgroup p { margin: 0; }
.costs { margin: 0; color: var(--muted-foreground); font-size: 0.85rem; line-height: 1.3; text-align: end; }

.frame { overflow: hidden; scroll-margin: 0.5rem; border-radius: 1rem; box-shadow: 0 2px 10px #2c1a0a30; }

/* Each dog's coat. */
.biscuit { --coat: #e0a458; --ears: #9c5f28; --muzzle: #fdf0d8; }
.pepper { --coat: #a9adb3; --ears: #3d4047; --muzzle: #f4f4f2; }
.waffles { --coat: #f6e7c8; --ears: #d59a52; --muzzle: #fff; }
.juniper { --coat: #c9703a; --ears: #7b3a18; --muzzle: #fdf0d8; }
.mabel { --coat: #fbfaf6; --ears: #35302e; --muzzle: #e9e2d6; }
