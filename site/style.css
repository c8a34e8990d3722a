@import "stet/look";

@palette { color: #40e0d0; gray: cool }

/* The canvas has the same colors, in src/picture/ink.stet. */
:root {
  --night: #0a1020;
  --chalk: #ecf1fa;
  --mist: #96a5c2;
  --luck: #40e0d0;
  --gold: #ffc43d;
  --rose: #ff698c;
  --serif: "Iowan Old Style", "Palatino Linotype", Palatino, Georgia, serif;
  --radius: 10px;

  --background: #0e1629;
  --card: #141e36;
  --popover: #18233f;
  --muted: #18233f;
  --secondary: #1e2b4b;
  --accent: #253459;
  --border: #263354;
  --input: #6f7fa3;
  --primary-text: var(--luck);
  --foreground: var(--chalk);
  --muted-foreground: var(--mist);
}

.page {
  max-width: 1440px;
  margin-inline: auto;
  padding: 0 clamp(12px, 2.5vw, 32px) 48px;
}

h1, h2 {
  font-family: var(--serif);
  font-weight: 500;
  letter-spacing: -0.01em;
}

.masthead {
  display: flex;
  flex-wrap: wrap;
  gap: 10px 24px;
  align-items: center;
  justify-content: space-between;
  padding-block: 18px 14px;

  h1 { font-size: clamp(1.45rem, 3vw, 2.1rem) }
  em { color: var(--luck) }
}

.stage {
  margin: 0;
  overflow: hidden;
  border: 1px solid var(--border);
  border-radius: 16px;
  background: var(--night);

  canvas {
    display: block;
    width: 100%;
    height: clamp(450px, 100svh - 215px, 760px);
  }
}
